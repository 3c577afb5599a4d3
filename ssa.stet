// Builds static single assignment form over your own variables and instructions.

pub module
