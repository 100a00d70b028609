// A command fails with this if it won't do as it was asked. main prints it, and exits with 2.
pub data Refusal { message: Text }
