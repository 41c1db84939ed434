// What appears once no wood shows.
import icons { Icon }
import ../rules/attempt { Parcel }
import ../rules/tally { Star }
import ../state/game
import ../state/motion

pub view Finale(parcel: Parcel) {
  // Tucking in the last loose flap earns another spin.
  task show_off {
    restart on parcel.stars

    if not motion.prefers_stillness() { motion.spin() }
  }

  <Confetti key={parcel.stars.size}/>
  <aside class="gift-tag" data-covers-stage>
    <h2>"Wrapped!"</h2>
    <ul>
      for star in Star.all {
        is_earned = parcel.stars.has(star)
        <li class.earned={is_earned}>
          <span role="img" aria-label={if is_earned { "Earned" } else { "Not earned" }}>
            if is_earned { "★" } else { "☆" }
          </span>
          " {star.label}"
        </li>
      }
    </ul>
    <button class="small" on.click={motion.spin()}>
      <Icon name={icons.rotate_3d}/>"Spin it again"
    </button>
  </aside>
}

view Confetti() {
  print = game.look.print

  <div class="confetti" aria-hidden="true">
    for i in 0..48 {
      <i
        style.left="{i * 37 % 100}%"
        style.animation-delay="{300 + i * 173 % 1300}ms"
        style.animation-duration="{2200 + i * 311 % 1500}ms"
        style.background-color={if i % 2 == 0 { print.broad } else { print.narrow }}
      ></i>
    }
  </div>
}
