import ./views/playbook { Playbook }
import ./views/commentators { Commentators }
import ./views/overlay { Overlay }
import ./views/kit { Kit }
import ./views/stage { Stage }
import ./views/trophy_shot { TrophyShot }

var shows_trophy = false

view Page() {
  <main class="dark">
    <header class="masthead">
      <p>"The Fufu Cup Final"</p>
      <h1>"Your Turn, " <em>"My Turn"</em></h1>
    </header>
    <div class="screen"><Stage/><Overlay/></div>
    <Kit on.trophy={@shows_trophy = true}/>
    <Commentators/>
    <Playbook/>
    if @shows_trophy { <TrophyShot on.close={@shows_trophy = false}/> }
  </main>
}
