// The key to the drawing. Its marks are styled with the drawing's own, in marks.css.
import ./pieces/seals { ReturnSeal, TalkSeal }

pub view Legend() {
  <ul class="legend outward" aria-label="Key">
    <Entry label="Arrival date known"><line class="path" x1="-11" y1="6" x2="11" y2="-6"/></Entry>
    <Entry label="Arrival estimated">
      <line class="path guessed" x1="-10" y1="5" x2="10" y2="-5"/>
    </Entry>
    <Entry label="In the mail"><circle class="moving" r="5"/></Entry>
    <Entry label="Crossed"><circle class="crossing" r="5"/></Entry>
    <Entry label="May be missing">
      <g class="lost"><circle r="9"/><text y="4.5">"?"</text></g>
    </Entry>
    <Entry label="Came back"><ReturnSeal/></Entry>
    <Entry label="Open questions"><g class="asks"><circle r="8"/><text y="4">"1"</text></g></Entry>
    <Entry label="Visit"><TalkSeal kind={:visit}/></Entry>
    <Entry label="Call"><TalkSeal kind={:call}/></Entry>
    <li class="hint">"Choose a letter to follow it."</li>
  </ul>
}

view Entry(label: Str, children: view()) {
  <li>
    <svg class="marks" viewBox="-13 -11 26 22" width="26" height="22" aria-hidden="true">
      children()
    </svg>
    {label}
  </li>
}
