// A logic puzzle, in which the player works out how a street fair is wired.
import widgets/tooltips
import ./game
import ./panels/caption { Caption }
import ./panels/diary_table { Diary }
import ./scene/scene { Scene }

view Page() {
  <div class="page">
    <header>
      <h1>"What Tripped the Street Fair"</h1>
    </header>
    <main>
      <section class="stage" aria-label="The street">
        <Scene
          fair={game.puzzle.fair}
          trades={game.trades}
          is_rainy={game.ticket.level.is_rainy}
          moment={game.moment}
        />
        <Caption/>
      </section>
      <Diary/>
    </main>
    <tooltips.Tooltips/>
  </div>
}
