// The failure for any input that can't be used. The message is for the person who typed it.
pub data Refusal { message: Text }
