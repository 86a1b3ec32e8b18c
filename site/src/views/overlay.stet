// What the broadcast lays over the picture: the score, the rally, whose turn it is, and captions.
import ../play
import ../rules/pestle { clearance }

pub view Overlay() {
  live tally = play.game.picture.tally
  live is_replay = play.replay is not none

  <div class="overlay" class.replay={@is_replay}>
    <div class="strip">
      <span class="feed">
        if @is_replay { "Replay" } else { "Live" }
      </span>
      <span class="score">"You " <b>"{@tally.turns} – {@tally.thumps}"</b> " Yaw"</span>
    </div>
    <div class="rally">
      <b key={play.game.rally}>"{play.game.rally}"</b>
      <span>"Rally " <small>"Best {@tally.best_rally}"</small></span>
    </div>
    if @is_replay {
      <p class="whose-turn">"◀◀ Slow motion"</p>
    } else {
      <WhoseTurn/>
    }
    if play.booth.caption is some(caption) {
      <p class="caption" key={(caption.moment, caption.shown_ms)}>
        <strong>{caption.moment.headline}</strong>
        <span>{caption.moment.detail}</span>
      </p>
    }
    if @tally.turns == 0 and not @is_replay {
      <p class="kickoff">
        <strong>"You go first"</strong>
        <span>"Press to dab on a colour, and drag to fold."</span>
        <span>"Let go, and Yaw brings the pestle down."</span>
      </p>
    }
  </div>
}

view WhoseTurn() {
  live is_waiting = play.game.pestle.sees_hand()
  live is_mine = play.game.pestle.is_falling() or play.game.pestle.height < clearance

  <p class="whose-turn" class.mine={@is_mine}>
    if @is_waiting { "I'll wait" } else if @is_mine { "My turn" } else { "Your turn" }
  </p>
}
