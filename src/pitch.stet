// The soprano's two octaves. Glasses ring at whole notes, and her voice passes through every pitch
// in between.

pub const top_note = 24
pub const semitone = 100

// Semitones above middle C.
pub type Note = Int where 0 <= it <= top_note

// Cents above middle C.
pub type Pitch = Int where 0 <= it <= top_note * semitone

const letters: [Str; 12] = ["C", "C#", "D", "D#", "E", "F", "F#", "G", "G#", "A", "A#", "B"]

pub fn pitch_of(note: Note) -> Pitch { note * semitone }

pub fn letter_of(note: Note) -> Str { letters[note % 12] }

pub fn name_of(note: Note) -> Text { "{letter_of(note)}{4 + note / 12}" }

expect [0, 6, 11, 12, 24].map(note => name_of(note)) == ["C4", "F#4", "B4", "C5", "C6"]
