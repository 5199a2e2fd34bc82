// The state of the game that's being played.
import ./cast
import ./rules/levels { Ticket }
import ./rules/setter

pub var ticket = Ticket { level: :green, number: 1 }
pub live puzzle = setter.set_puzzle(@ticket)
pub live trades = cast.trades_at(@ticket)

// What the picture shows.
pub live moment = @puzzle.diary[0]
