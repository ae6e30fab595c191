// What one volunteer has promised, and where they're needed most.
import ../../share/duty { Duty }
import ../../share/words
import ../../src/roster { Row, Signature }
import ./can_you_help { CanYouHelp }
import ./layout { Shell }
import ./lines
import ./requests
import ./requests { RequestNote }
import ./stamp { Stamp }
import ./withdraw_dialog { WithdrawDialog }

view MySessionsScreen() at "/mine" in Shell {
  live mine = await Server.roster.mine()

  <title>"My sessions"</title>
  <header><h1>"My sessions"</h1></header>
  <div class="columns halves">
    <div class="stack">
      <h2>"You're down for"</h2>
      if @mine.signed.is_empty() {
        <div class="empty">
          <p>"Your name isn't on any coming session."</p>
          <a class="button" href="/roster">"Go to the roster"</a>
        </div>
      }
      <ul class="slips">
        for row in @mine.signed key "{row.slot}" {
          signature = row.signatures.first_where(it => it.is_mine) else continue
          <Slip row={row} signature={signature}/>
        }
      </ul>
    </div>
    <div class="stack">
      <CanYouHelp rows={@mine.asked}/>
      <h2>"You could open the library"</h2>
      if @mine.could_open.is_empty() {
        <p class="empty">"Nothing in the next four weeks is waiting on your signature alone."</p>
      }
      <ul class="list chances">
        for row in @mine.could_open key "{row.slot}" {
          if row.deciding_duty is some(duty) { <Chance row={row} duty={duty}/> }
        }
      </ul>
    </div>
  </div>
}

view Slip(row: Row, signature: Signature) {
  live others = row.signatures.filter(it => not it.is_mine).map(it => it.name)
  var is_asking = false

  <li class="slip paper light">
    <div class="about">
      <h3>{words.session(row.slot)}</h3>
      <p>
        {signature.duty.title}
        if not @others.is_empty() { ", with {words.listed(@others)}" }
      </p>
      <p>{words.books_due(row.reserved_books)}</p>
      <RequestNote row={row} request={requests.cover_for(signature)} is_mine/>
    </div>
    <div class="verdict"><Stamp row={row}/></div>
    if signature.warning is some(warning) {
      <button
        class="small"
        aria-label="Withdraw from {words.session(row.slot)}"
        on.click={@is_asking = true}
      >
        "Withdraw"
      </button>
      if @is_asking {
        <WithdrawDialog
          row={row}
          signature={signature}
          warning={warning}
          on.close={@is_asking = false}
        />
      }
    }
  </li>
}

view Chance(row: Row, duty: Duty) {
  <li>
    <div>
      {words.session(row.slot)}
      " "
      <small>"As {duty.noun} · {words.books_due(row.reserved_books)}"</small>
    </div>
    <button
      class="highlighted"
      aria-label="Sign for {words.session(row.slot)}"
      on.click={await lines.sign(row.slot, duty)}
    >
      "Sign"
    </button>
  </li>
}
