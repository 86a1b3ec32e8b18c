// The colours to choose from, and the buttons that stop play.
import icons { Icon }
import ../dialogs
import ../play
import ../rules/dye { Dye, water_color }
import ../rules/turn { Helping }
import ../sound

pub view Kit() {
  <section class="kit" aria-label="Kit">
    <fieldset class="pots">
      <legend>"Colour"</legend>
      for dye in Dye.all {
        <Pot dye={dye} label={dye.label} color={dye.color}/>
      }
      <Pot dye={none} label="Just water" color={water_color}/>
    </fieldset>
    <fieldset class="helpings">
      <legend>"Helping"</legend>
      for helping in Helping.all {
        <label>
          <input
            type="radio"
            name="helping"
            checked={play.dab.helping == helping}
            on.change={play.choose_helping(helping)}
          />
          {helping.label}
        </label>
      }
    </fieldset>
    <div class="buttons">
      <div class="first-row">
        <button
          class="whole"
          disabled={not play.game.can_ask()}
          on.click={play.ask()}
          // A held Enter would otherwise click again and again.
          on.keydown={if event.key == "Enter" and event.repeat { event.prevent_default() }}
        >
          <Icon name={icons.arrow_down_to_dot}/>"One more, Yaw"
        </button>
        <button disabled={not play.game.can_undo()} on.click={play.undo()}>
          <Icon name={icons.rewind}/>"Undo"
        </button>
        <button disabled={not play.game.can_redo()} on.click={play.redo()}>
          <Icon name={icons.fast_forward}/>"Redo"
        </button>
      </div>
      <button class="whole" disabled={not play.game.can_clear()} on.click={play.clear()}>
        <Icon name={icons.cooking_pot}/>"Fresh mound"
      </button>
      <button
        class="primary whole"
        disabled={not play.has_drawing}
        on.click={dialogs.open(:trophy)}
      >
        <Icon name={icons.trophy}/>"Trophy shot"
      </button>
      <button class="always-whole" on.click={dialogs.open(:cabinet)}>
        <Icon name={icons.shelving_unit}/>"Cabinet"
      </button>
      <button aria-pressed={sound.is_on} on.click={sound.toggle()}>
        <Icon name={if sound.is_on { icons.volume_2 } else { icons.volume_x }}/>"Sound"
      </button>
      <button on.click={dialogs.open(:keys)}><Icon name={icons.keyboard}/>"Keys"</button>
    </div>
  </section>
}

view Pot(dye: Dye?, label: Str, color: Literal) {
  <label>
    <input
      type="radio"
      name="dye"
      style.background-color={color}
      checked={play.dab.dye == dye}
      on.change={play.choose_dye(dye)}
    />
    {label}
  </label>
}
