import ./pattern { Pattern, Square }

pub fn square(name: Str) -> Square { Square.parse(name) else panic("that isn't a square") }

// Makes a pattern from names such as "a1 b2".
pub fn mown(names: Str) -> Pattern { Pattern.of(names.words().map(name => square(name))) }
