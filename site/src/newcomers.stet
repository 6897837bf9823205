// A request to list someone with a family, as that family and the office see it.
import avatar { Avatar }
import calls
import widgets/toasts
import ../../src/requests { Newcomer }

pub view NewcomerCard(newcomer: Newcomer) {
  live decision = calls.deciding_on(newcomer)

  fn agree() {
    await Server.requests.agree(@decision.seen)
    toasts.show("{newcomer.name} is now listed here.", kind: :success)
  }

  <div class="card stack note newcomer">
    <h2>"The office asks to list {newcomer.name} here"</h2>
    <p>
      <strong>"{newcomer.name} ({newcomer.email})"</strong>
      " would see all of this home's absences, past and future. Agree only if they live with you."
    </p>
    <div class="row">
      <button aria-label="Agree to {newcomer.email}" on.click={await agree()}>"Agree"</button>
      <button
        aria-label="Decline {newcomer.email}"
        on.click={await Server.requests.decline(@decision.seen)}
      >
        "Decline"
      </button>
    </div>
  </div>
}

pub view WaitingRow(newcomer: Newcomer) {
  live decision = calls.deciding_on(newcomer)

  <li>
    <Avatar name={newcomer.name}/>
    <div><strong>{newcomer.name}</strong><small>{newcomer.email}</small></div>
    <button
      class="ghost small"
      aria-label="Withdraw the request for {newcomer.email}"
      on.click={await Server.requests.withdraw(@decision.seen)}
    >
      "Withdraw"
    </button>
  </li>
}
