// The historian in her gilt frame, and what she has to say.
import ./grid { Entry }
import ./hints { hint_for }
import ./puzzle { Puzzle }
import ./remarks { Mood }
import ./trail { Trail }

pub view Historian(puzzle: Puzzle, trail: Trail) {
  // A hint is about one position, so these are the changes that had been made when it was asked
  // for.
  var hinted_at: List<Entry>? = none
  var is_asked_again = false

  live hint = if @hinted_at == trail.changes { some(hint_for(puzzle, trail)) } else { none }
  live remark = if @hint is some(hint) {
    remarks.advice(hint, trail.latest().shape, is_asked_again: @is_asked_again)
  } else {
    remarks.reaction(puzzle.book, trail)
  }

  fn ask() {
    @is_asked_again = @hint is not none
    @hinted_at = trail.changes
  }

  <section class="historian" aria-label="Dame Augusta Quill">
    <Portrait mood={@remark.mood}/>
    <div class="speech">
      <p role="status">{@remark.text}</p>
      <footer>
        <span>"Dame Augusta"</span>
        <button class="link" on.click={ask()}>"Ask for a hint"</button>
      </footer>
    </div>
  </section>
}

view Portrait(mood: Mood) {
  <svg
    class="portrait"
    data-mood={mood.name}
    viewBox="0 0 120 146"
    role="img"
    aria-label="She looks {mood.name}."
  >
    <clipPath id="oval"><ellipse cx="60" cy="73" rx="54" ry="67"/></clipPath>
    <ellipse class="backdrop" cx="60" cy="73" rx="54" ry="67"/>
    <g clip-path="url(#oval)">
      <path class="gown" d="M8 146q4-32 40-37h24q36 5 40 37z"/>
      <path class="collar" d="M49 98h22l3 15-14 15-14-15z"/>
      <path class="pearls" d="M42 113q18 30 36 0"/>
      <circle class="brooch" cx="60" cy="113" r="3.5"/>
      <g class="head">
        <path class="quill" d="M42 34 76 22q10-11 22-7-5 11-21 9z"/>
        <circle class="hair" cx="60" cy="28" r="13"/>
        <ellipse class="hair" cx="60" cy="58" rx="30" ry="26"/>
        <path class="skin" d="M36 64q14-5 24-19 10 14 24 19c1 24-10 40-24 40S35 88 36 64z"/>
        <circle class="cheek" cx="44" cy="84" r="5"/>
        <circle class="cheek" cx="76" cy="84" r="5"/>
        <Features mood={mood}/>
      </g>
    </g>
    <ellipse class="frame" cx="60" cy="73" rx="55" ry="68"/>
    <ellipse class="beading" cx="60" cy="73" rx="55" ry="68"/>
  </svg>
}

view Features(mood: Mood) {
  <path class="line brows" d={brows(mood)}/>
  if mood == :triumphant {
    <path class="line" d="M45 70q4 4 8 0M67 70q4 4 8 0"/>
  } else {
    for x in [49, 71] {
      <circle class="eye" cx={x} cy="70" r={if mood == :appalled { 3.0 } else { 2.1 }}/>
    }
  }
  <path class="line nose" d="M60 70l4 13-5 2"/>
  <path class="spectacles" d="M40 73h17a8.5 8 0 0 1-17 0zM63 73h17a8.5 8 0 0 1-17 0zM57 74h6"/>
  <path class="line mouth" d={mouth(mood)}/>
}

table brows(mood: Mood) -> Str {
  :stern      => "M43 63l12 4M77 63l-12 4"
  :appalled   => "M44 63q4-6 11-6M76 63q-4-6-11-6"
  :mollified  => "M43 65l12 1M77 63q-6-6-12-1"
  :triumphant => "M44 64q5-5 11-2M76 64q-5-5-11-2"
}

table mouth(mood: Mood) -> Str {
  :stern      => "M53 94q7-4 14 0"
  :appalled   => "M56 94a4 4.5 0 1 0 8 0a4 4.5 0 1 0-8 0"
  :mollified  => "M53 93q8 2 14-2"
  :triumphant => "M51 90q9 9 18 0"
}
