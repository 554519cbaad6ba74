// Copies the player's record and a link to the same parcel, without giving away the route.
import browser
import icons { Icon }
import widgets/toasts
import ../depot
import ../rules/progress { Record }

pub view ChallengeButton(best: Record) {
  <button on.click={copy_challenge(best)}><Icon name={icons.send}/>"Challenge a friend"</button>
}

action copy_challenge(best: Record) {
  skip if running

  challenge = """
    One Battery, Enormous Box: {depot.current.title()}
    {"⭐".repeat(best.stars())} Out in {best.tilts} tilts (par {best.par})
    {window.origin}/{depot.link(depot.current)}
    """
  if await Clipboard.write(challenge) {
    toasts.show("Your score and a link to this parcel are copied.", kind: :success)
  } else {
    toasts.show("This browser wouldn't copy it.", kind: :error)
  }
}
