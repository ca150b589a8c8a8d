// A board's waiting list, for its teacher.
import widgets/dialog
import ../../../src/classes { Account, Accounts }
import ../../../src/waiting_list { Waiter }
import ./account_details { Email, signs_in_as }

pub view WaitingList(board_id: Text, waiters: [Waiter], accounts: Accounts) {
  <section class="waiters" tabindex="-1">
    <h2>"Waiting list"</h2>
    if waiters.is_empty() { <p class="muted">"Nobody is waiting for a line."</p> }
    <ol class="list">
      for i, waiter in waiters key waiter.id {
        <WaiterRow
          board_id={board_id}
          number={i + 1}
          waiter={waiter}
          account={accounts.get(waiter.id)}
        />
      }
    </ol>
  </section>
}

view WaiterRow(board_id: Text, number: Int, waiter: Waiter, account: Account?) {
  fn take_off() {
    who = signs_in_as(waiter.name, account)
    if await dialog.confirm(
      "Take {waiter.name} off the waiting list?",
      "{who}They lose their turn, and will see that you took them off.",
      accept: "Take them off",
      is_destructive: true,
    ) {
      await Server.waiting_list.take_off(board_id, waiter.id)
    }
  }

  <li>
    <span class="turn muted">"{number}"</span>
    <div>
      <strong>{waiter.name}</strong>
      <Email account={account}/>
      <span class="wanted">{waiter.line.title}</span>
    </div>
    <button
      class="ghost small"
      aria-label="Take {waiter.name} off the list"
      on.click={await take_off()}
    >
      "Take off"
    </button>
  </li>
}
