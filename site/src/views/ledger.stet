// Where the alcohol is at this moment.
import ../alcohol { Tally }

pub view Ledger(tally: Tally) {
  <section class="ledger" aria-label="Where the alcohol is">
    <div class="shares" aria-hidden="true">
      <span class="vapor" style.flex-grow={tally.vapor}></span>
      <span class="droplets" style.flex-grow={tally.droplets}></span>
      <span class="pool" style.flex-grow={tally.pool}></span>
    </div>
    <dl>
      <div class="vapor"><dt>"Vapor"</dt><dd>{tally.vapor.with_commas()}</dd></div>
      <div class="droplets"><dt>"+ Droplets"</dt><dd>{tally.droplets.with_commas()}</dd></div>
      <div class="pool"><dt>"+ Pool"</dt><dd>{tally.pool.with_commas()}</dd></div>
      <div>
        <dt>"= Always"</dt><dd>{(tally.vapor + tally.droplets + tally.pool).with_commas()}</dd>
      </div>
    </dl>
  </section>
}
