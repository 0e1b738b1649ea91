// The marks that the drawing and its key share. They're styled in marks.css.
import icons { Icon }
import ../talk { Kind }

// The mark of a letter that the mailroom sent back.
pub view ReturnSeal() {
  <g class="returned">
    <circle r="10"/>
    <svg x="-6.5" y="-6.5" width="13" height="13" viewBox="0 0 24 24">
      <Icon name={icons.undo_2}/>
    </svg>
  </g>
}

// The mark of a visit or a call that has a record.
pub view TalkSeal(kind: Kind) {
  <g class="talk-seal" class.in-person={kind == :visit}>
    <circle r="10"/>
    <svg x="-6" y="-6" width="12" height="12" viewBox="0 0 24 24">
      <Icon name={if kind == :visit { icons.users } else { icons.phone }}/>
    </svg>
  </g>
}
