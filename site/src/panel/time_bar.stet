// The city's clock, and the buttons that set its pace.
import icons { Icon }
import ../city/clock
import ../page/session { Pace }

pub view TimeBar() {
  live now = session.town.now

  <div class="time-bar">
    <p class="clock" data-tick="{@now}">
      <strong>{clock.time_text(@now)}</strong>" Day {clock.day(@now)}"
    </p>
    <div class="segmented" role="group" aria-label="Speed">
      for pace in Pace.all {
        <button
          class="icon"
          aria-label={pace.label}
          data-tip={pace.label}
          aria-pressed={session.pace == pace}
          on.click={session.set_pace(pace)}
        >
          match pace {
            :paused => <Icon name={icons.pause}/>
            :normal => <Icon name={icons.play}/>
            :fast => <Icon name={icons.fast_forward}/>
            :fastest => <Icon name={icons.zap}/>
          }
        </button>
      }
    </div>
  </div>
}
