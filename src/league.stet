// The ids and numbers that the rest of the program shares.
import json { Json }
import sql { Row }

pub type TeamId = distinct Int
pub TeamId is Json
pub TeamId is Row

pub type BowlerId = distinct Int
pub BowlerId is Json
pub BowlerId is Row

pub type MatchId = distinct Int
pub MatchId is Json
pub MatchId is Row

pub type SheetId = distinct Int
pub SheetId is Json
pub SheetId is Row

pub type GameId = distinct Int
pub GameId is Json
pub GameId is Row

// The league bowls one night a week, so a night is known by its week's number.
pub const max_week = 520
pub type Week = Int where 1 <= it <= max_week

// How many games a bowler has on one night, or the number of one of them.
pub type GameCount = Int where 1 <= it <= 10

// A number of one team's bowlers in one game.
pub type LineupSize = Int where 1 <= it <= 10
