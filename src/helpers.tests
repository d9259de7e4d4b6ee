// Conversions between the program's types and the text that tests are written in.
import ./level { Dye, Level }
import ./puzzle { Puzzle }

pub fn puzzle_of(text: Str) -> Puzzle { Puzzle.collapse(Level.parse(text)) }

pub fn dyes(letters: [u8]) -> List<Dye> { letters.map(letter => Dye(Int(letter - 'a'))) }

pub fn letters(moves: [Dye]) -> List<u8> { moves.map(dye => u8('a' + dye)) }
