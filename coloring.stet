// Generates an editor's syntax coloring rules from a description of a language's tokens.

pub module
