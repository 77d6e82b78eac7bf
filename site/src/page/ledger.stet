// The panel that says where the lawn's food is, and the captions that go with it.
import ../rules/soil { Accounts }
import ../survey { Caption, Survey }

table Account | label: Str {
  litter      | "Litter"
  reserves    | "Reserves"
  thread      | "Thread"
  mushrooms   | "Mushrooms"
}

fn balance(accounts: Accounts, account: Account) -> Int {
  match account {
    :litter => accounts.litter
    :reserves => accounts.reserves
    :thread => accounts.thread
    :mushrooms => accounts.mushrooms
  }
}

pub view Ledger(latest: Survey) {
  // The total is added up afresh from what's shown, so a person can watch it stay the same.
  live total = Account.all.sum(account => balance(latest.accounts, account))

  <aside class="ledger" aria-label="Where the food is">
    <div class="glass">
      <p class="total">"{@total.with_commas()} crumbs of food"</p>
      <div class="shares" aria-hidden="true">
        for account in Account.all {
          percent = F64(balance(latest.accounts, account)) * 100.0 / F64(max(@total, 1))
          <div class="account-{account.name}" style.width="{percent}%"></div>
        }
      </div>
      <dl>
        for account in Account.all {
          <div class="account-{account.name}">
            <dt>{account.label}</dt>
            <dd>{balance(latest.accounts, account).with_commas()}</dd>
          </div>
        }
      </dl>
    </div>
    if latest.news is some(news) { <Label class="news" caption={news}/> }
  </aside>
}

pub view Label(caption: Caption, ...p) {
  <p class="glass caption" ...>
    <strong>{caption.title}</strong>
    <span>{caption.detail}</span>
    if caption.advice is some(advice) { <span class="advice">{advice}</span> }
  </p>
}
