// A logic puzzle, in which the player works out how a street fair is wired.
import widgets/toasts
import ./game
import ./panels/caption { Caption }
import ./panels/diary_table { Diary }
import ./panels/stall_cards { StallCards }
import ./panels/switchboard { Switchboard }
import ./panels/toolbar { Toolbar }
import ./scene/scene { Scene }

view Page() {
  <div class="page">
    <header>
      <h1>"What Tripped the Street Fair"</h1>
    </header>
    <main>
      <div>
        <div class="stage">
          <Caption/>
          <Scene/>
          if game.is_solved { <Switchboard/> } else { <StallCards/> }
        </div>
        <Toolbar/>
      </div>
      <Diary/>
    </main>
    <toasts.ToastList/>
  </div>
}
