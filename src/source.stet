// Where something was written, so that a message can point to it.

pub data Source { file: Text, line: Int }

// Something in a drawing that keeps it from being understood.
pub data Mistake { source: Source, message: Text }

pub fn Source.describe(self) -> Text { "{@file}:{@line}" }

pub fn Source.mistake(self, message: Str) -> Mistake { Mistake { source: self, message } }

pub fn Mistake.describe(self) -> Text { "{@source.describe()}: {@message}" }
