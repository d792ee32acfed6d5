// The sips that came in, beside where they went, for a day or a season.
import ./rules/ledger { Ledger }

// `opening` is the label for the sips that she began with.
pub view Accounts(ledger: Ledger, opening: Str) {
  <div class="accounts">
    <dl id="sips-in">
      <Figure name={opening} sips={ledger.at_dawn}/>
      <Figure name="Sipped" sips={ledger.sipped}/>
      <Figure name="In all" sips={ledger.at_dawn + ledger.sipped}/>
    </dl>
    <dl id="sips-out">
      <Figure name="Fed" sips={ledger.fed}/>
      <Figure name="Burned" sips={ledger.burned}/>
      <Figure name="Carried" sips={ledger.carried}/>
      <Figure name="In all" sips={ledger.fed + ledger.burned + ledger.carried}/>
    </dl>
  </div>
}

view Figure(name: Str, sips: Int) {
  <div><dt>"{name} "</dt><dd>"{sips}"</dd></div>
}
