// Copies the player's record and a link to the same parcel, without giving away the route.
import browser
import icons { Icon }
import widgets/toasts
import ../depot
import ../rules/progress { Record }

pub view ChallengeButton(best: Record, in_all: Size?) {
  <button on.click={copy_challenge(best, in_all)}>
    <Icon name={icons.send}/>"Challenge a friend"
  </button>
}

action copy_challenge(best: Record, in_all: Size?) {
  skip if running

  total = in_all.map(count => ", {count} in all") else ""
  challenge = """
    One Battery, Enormous Box: {depot.current.title()}
    {"⭐".repeat(best.stars())} Out in {best.tilts} tilts (par {best.par}){total}
    {window.origin}/{depot.link(depot.current)}
    """
  if await Clipboard.write(challenge) {
    toasts.show("Your score and a link to this parcel are copied.", kind: :success)
  } else {
    toasts.show("This browser wouldn't copy it.", kind: :error)
  }
}
