// The colors that page tests look for. They're spelled out here, and not read from the code, so
// that a test notices if one changes.
pub const red = "#f0412f"
pub const orange = "#ff922b"
pub const yellow = "#ffd92e"
pub const green = "#37c45f"
pub const teal = "#2fd6d0"
pub const blue = "#2563eb"
pub const purple = "#9333ea"
pub const pink = "#ff7ac0"
pub const white = "#ffffff"
pub const black = "#221d26"

// The fill of a yellow shape that hasn't been poured into.
pub const pale_yellow = "#ffea8c"

// Hide that has no coat.
pub const gray = "#8b8797"
pub const hair_gray = "#4a4352"
pub const beak_orange = "#f59f00"
