// Something that the forecaster has to put right, in words for them.

pub data Problem { message: Text }

pub fn Problem.new(message: Str) -> Problem { Problem { message } }
