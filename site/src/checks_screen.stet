// The handyman's list of what an empty house needs.
import calls
import icons { Icon }
import widgets/dialog
import ../../src/checks { ListedCheck }
import ../../src/homes { ListedHome }
import ./check_forms { CheckDialog, home_option }
import ./layout { Shell }
import ./words

view ChecksScreen() at "/checks" in Shell {
  live listed = await Server.checks.list()
  live all_homes = await Server.homes.list()
  var is_adding = false

  <title>"Checks"</title>
  <header>
    <hgroup>
      <h1>"Checks"</h1>
      <p>"What an empty house needs, and how long each can wait."</p>
    </hgroup>
    <button class="primary" on.click={@is_adding = true}>
      <Icon name={icons.plus}/>"Add a check"
    </button>
  </header>
  if @listed.is_empty() {
    <div class="empty">
      <p>"Nothing will fall due until there's a check on this list."</p>
      <button on.click={await Server.checks.add_usual()}>"Start with five usual checks"</button>
    </div>
  }
  <ul class="tiles">
    for item in @listed { <CheckCard item={item} all_homes={@all_homes}/> }
  </ul>
  if @is_adding {
    <CheckDialog saved={none} all_homes={@all_homes} on.close={@is_adding = false}/>
  }
}

view CheckCard(item: ListedCheck, all_homes: List<ListedHome>) {
  live details = item.details
  live decision = calls.deciding_on(item)
  live homes_named = @details.only_at.map(id => home_option(all_homes, id).label).join(", ")
  var is_editing = false

  fn remove() {
    detail = "It won't fall due anywhere again. Its entries stay in the logbook."
    if await dialog.confirm(
      "Remove “{@details.name}”?",
      detail,
      accept: "Remove check",
      is_destructive: true,
    ) {
      await Server.checks.remove(@decision.seen)
    }
  }

  <li class="card">
    <h2>{@details.name}</h2>
    <ul class="facts">
      if @details.wait is some(wait) {
        <li><Icon name={icons.hourglass}/>"Can wait {wait.with_noun("idle day", "idle days")}"</li>
      }
      if @details.lead is some(lead) {
        <li><Icon name={icons.plane_landing}/>"Within {words.days(lead)} before a return"</li>
      }
      if @details.is_never_early { <li><Icon name={icons.pin}/>"Never brought forward"</li> }
      <li>
        <Icon name={icons.house}/>
        if @details.only_at.is_empty() { "Every home" } else { "Only {@homes_named}" }
      </li>
    </ul>
    <p class="muted note">{@details.instructions}</p>
    <div class="row">
      <button class="small" aria-label="Edit {@details.name}" on.click={@is_editing = true}>
        "Edit"
      </button>
      <button class="ghost small" aria-label="Remove {@details.name}" on.click={await remove()}>
        "Remove"
      </button>
    </div>
    if @is_editing {
      <CheckDialog saved={copy item} all_homes={all_homes} on.close={@is_editing = false}/>
    }
  </li>
}
