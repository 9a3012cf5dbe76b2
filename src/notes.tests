// The notes of her range by name, for the tests. Each is a number of semitones above middle C.

pub const c4 = 0
pub const c_sharp4 = 1
pub const d4 = 2
pub const d_sharp4 = 3
pub const e4 = 4
pub const f4 = 5
pub const f_sharp4 = 6
pub const g4 = 7
pub const g_sharp4 = 8
pub const a4 = 9
pub const a_sharp4 = 10
pub const b4 = 11
pub const c5 = 12
pub const c_sharp5 = 13
pub const d5 = 14
pub const d_sharp5 = 15
pub const e5 = 16
pub const f5 = 17
pub const f_sharp5 = 18
pub const g5 = 19
pub const g_sharp5 = 20
pub const a5 = 21
pub const a_sharp5 = 22
pub const b5 = 23
pub const c6 = 24
