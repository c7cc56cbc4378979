// The state of the interface, and what the scientist can do to it. There are no ports here.

pub data App {}

pub fn App.new() -> App { App {} }
