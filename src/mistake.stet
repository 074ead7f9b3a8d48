// Something wrong in the dispatcher's file. It has no line if it's about something that's missing.
pub data Mistake { message: Text, line: Int? = none }
