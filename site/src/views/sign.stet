import icons { Icon }
import ../rules/tale { Thread }

// A mystery's sign, like the badge that's drawn over the heads of those who wait for it.
pub view Sign(thread: Thread) {
  <span class="sign thread-{thread.name}" role="img" aria-label={thread.label}>
    match thread {
      :love => <Icon name={icons.heart}/>
      :crime => <Icon name={icons.key_round}/>
      :ghost => <Icon name={icons.ghost}/>
      :beast => <Icon name={icons.paw_print}/>
      :gold => <Icon name={icons.crown}/>
    }
  </span>
}
