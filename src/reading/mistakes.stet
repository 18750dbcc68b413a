// What's wrong with the input file.
pub data Mistake { message: Text }
