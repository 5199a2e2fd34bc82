// Free play, in which the player switches the stalls of a solved fair on and off.
import ./game
import ./rules/free_play

// The stalls that are on. Until the player sets a switch, they're as many as the fuses can bear.
var switched_on: List<Int>? = none

pub live moment = free_play.try_out(game.puzzle, @switched_on else free_play.brightest(game.puzzle))

task begin_afresh {
  restart on game.ticket, game.is_solved

  @switched_on = none
}

// No switches are left over from an earlier solve, however the fair came to be unsolved.
tested claim game.is_solved or @switched_on is none

pub fn switch_on(stalls: [Int]) { @switched_on = stalls.sorted() }

pub fn flip(stall: Int) {
  running = @moment.running
  switch_on(
    if running.has(stall) { running.filter(other => other != stall) } else { running + [stall] }
  )
}
