// What the page has to say about the variant on the workbench: its faults, and its credits.
import icons { Icon }
import ../parts { PartId }
import ../state/bench
import ../state/document
import ../state/exports
import ./buttons { IconButton }

pub view Report() {
  <div class="report"><Checks/><Credits/></div>
}

view Checks() {
  <section id="checks" aria-label="Checks">
    <header><h2>"Checks"</h2></header>
    <ul>
      for id in bench.hidden {
        <li>
          <Icon name={icons.eye_off} class="fault"/>
          <span><PartLink id={id}/>" is completely hidden."</span>
        </li>
      }
      for seam in bench.seams {
        <li>
          <Icon name={icons.blend} class="fault"/>
          <span>
            <PartLink id={seam.parts.0}/>" and "<PartLink id={seam.parts.1}/>
            " merge along {seam.merged} px of their {seam.length} px border."
          </span>
        </li>
      }
      if bench.hidden.is_empty() and bench.seams.is_empty() {
        <li><Icon name={icons.check} class="success"/>"No part is hidden, and no colors merge."</li>
      }
    </ul>
  </section>
}

view PartLink(id: PartId) {
  <button class="link" on.click={bench.select(id)}>{bench.name_of(id)}</button>
}

view Credits() {
  live credits = bench.composed.credits(document.current.rig)

  <section id="credits" aria-label="Credits">
    <header>
      <h2>"Credits"</h2>
      <IconButton
        icon={icons.copy_icon}
        label="Copy these credits"
        on.click={exports.copy_credits()}
      />
      <IconButton
        icon={icons.image_down}
        label="Download this variant"
        on.click={exports.download_variant()}
      />
    </header>
    <ul>
      for credit in @credits {
        <li class="credit">
          <strong>{credit.artist}</strong>
          <span class="muted">{credit.parts.join(", ")}</span>
          <span class="number">"{credit.pixels} px"</span>
        </li>
      }
      if @credits.is_empty() {
        <li class="muted">"Nobody has a visible pixel here yet."</li>
      }
    </ul>
  </section>
}
