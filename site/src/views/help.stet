import widgets/dialog
import widgets/shortcuts
import ../commands
import ../session

pub view Help() {
  <dialog.Dialog class="help" aria-label="How it works" on.close={session.close_help()}>
    <h2 tabindex="-1" autofocus>"How it works"</h2>
    <dl class="ideas">
      <dt>"The allowance"</dt>
      <dd>
        "A target of 99.9% lets 1 request in 1,000 fail, over the last 30 days. Every request counts the same, so a bad hour at lunchtime costs far more than one at night."
      </dd>
      <dt>"Who pays"</dt>
      <dd>
        "A failed journey disappoints one customer. It's charged once, to the service where it first failed, and never reaches the services after that."
      </dd>
      <dt>"The freeze"</dt>
      <dd>
        "A team over its allowance can release only repairs: fixes, rollbacks, and hardening that makes its service fail less. The freeze ends once it's back within its allowance, usually because old failures have aged out."
      </dd>
      <dt>"Loosening a target"</dt>
      <dd>
        "A looser target can lift a freeze at once, but using it binds you. If a feature goes out within 7 days of an hour under a stricter target, the team can't have a stricter one than the feature did until those 7 days are up."
      </dd>
      <dt>"Rolling back"</dt>
      <dd>
        "A rollback loses the feature, unless you undo it. It ends the fault, and takes off whatever the feature added to the everyday failure rate. A fix ends only the fault."
      </dd>
      <dt>"Undoing a rollback"</dt>
      <dd>
        "A feature can be put back for 24 hours after its first rollback, whether you or a rule made that, or until the quarter ends if that's sooner. Rolling it back again adds no time, and is final once the time is up. Team forecast offers a team's latest rollback that still has time. The feature counts as shipped again, and its fault returns, needing as long to fix as it still did. That isn't a repair, so a frozen team can't do it, and it binds a team as any feature does. A rule may roll it back again as the hour ends."
      </dd>
      <dt>"The forecast"</dt>
      <dd>
        "It supposes that last week's traffic repeats, and fails at the team's usual rate: its failures divided by its requests, over its last 168 hours without a fault or outage. It adds each known fault until its fix is due, and supposes no rollback and no new fault. It counts hardening whenever it has the team frozen with no fault, in this freeze or a later one. Work on a job pauses between freezes."
      </dd>
      <dt>"The pager's prices"</dt>
      <dd>
        "Each fault shows the customers that waiting for its fix would disappoint. Time frozen is how much of the next 30 days the team's forecast has it over its allowance, in however many spells. It's given for waiting, and for rolling back the newest faulty feature."
      </dd>
      <dt>"Standing rules"</dt>
      <dd>
        "A team's rule can ask you, wait for the fix, roll back when that saves frozen time, or always roll back. It acts when you choose it and as each hour ends, newest feature first. “Stop at faults” stops the clock only for an outage, or for a team on Ask me. You can roll back by hand under any rule."
      </dd>
      <dt>"The copies"</dt>
      <dd>
        "Seven copies of the bank each keep one target, and take each team's rule from the moment that you choose it. Each judges its own faults, by its own target and forecast. “Left alone” keeps the opening targets and takes no rule. Neither a rollback by hand nor an undo reaches a copy."
      </dd>
      <dt>"Your job"</dt>
      <dd>
        "Loose targets ship more features, and strict ones disappoint fewer customers. Choose each team's target and rule, decide which faults to roll back, and see if you can beat the curve in “Features or customers”."
      </dd>
    </dl>
    <shortcuts.Sheet commands={commands.all}/>
    <footer><button class="primary" on.click={session.close_help()}>"Close"</button></footer>
  </dialog.Dialog>
}
