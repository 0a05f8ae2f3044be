// The ids and numbers that the rest of the program shares.
import json { Json }
import sql { Row }

pub type TeamId = distinct Int
pub TeamId is Json
pub TeamId is Row

pub type BowlerId = distinct Int
pub BowlerId is Json
pub BowlerId is Row

pub type MatchId = distinct Int
pub MatchId is Json
pub MatchId is Row

pub type SheetId = distinct Int
pub SheetId is Json
pub SheetId is Row

pub type GameId = distinct Int
pub GameId is Json
pub GameId is Row

// The league bowls one night a week, so a night is known by its week's number.
pub const max_week = 520
pub type Week = Int where 1 <= it <= max_week

// How many games a bowler has on one night, or the number of one of them.
pub type GameCount = Int where 1 <= it <= 10

pub const game_numbers: List<GameCount> = [1, 2, 3, 4, 5, 6, 7, 8, 9, 10]

// Some of a night's games, with a bit for each. A season has a great many of these, and unlike
// lists, they cost next to nothing to read and to copy.
pub type GameSet = distinct Int
pub GameSet is Row

pub fn GameSet.has(self, number: GameCount) -> Bool { ((Int(self) >> number) & 1) == 1 }
pub fn GameSet.size(self) -> Int { game_numbers.count(number => @has(number)) }

// A number of one team's bowlers in one game.
pub type LineupSize = Int where 1 <= it <= 10
