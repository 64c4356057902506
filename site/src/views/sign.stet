import icons { Icon }
import ../rules/tale { Thread }

// A mystery's sign, like the badge that's drawn over the heads of those who wait for it.
pub view Sign(thread: Thread) {
  <span class="sign thread-{thread.name}" role="img" aria-label={thread.label}>
    match thread {
      :love => <Icon name={icons.heart}/>
      :crime => <Icon name={icons.key_round}/>
      :ghost => <Icon name={icons.ghost}/>
      :beast => <Icon name={icons.paw_print}/>
      :gold => <Icon name={icons.crown}/>
    }
  </span>
}

// A regular's mark, like the one that's drawn beside them on the street.
pub view Star() {
  <span class="star" role="img" aria-label="Regular"><Icon name={icons.star}/></span>
}
