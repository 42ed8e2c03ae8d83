// What a visitor sees: how the scheme works, beside the form to sign in or join.
import icons { Icon }
import ./sign_in { SignInForm }

pub view Welcome() {
  <main class="welcome">
    <div class="pitch">
      <Street/>
      <h1>"A Roof for a Room"</h1>
      <p class="lead">
        "Did the hurricane damage your guesthouse or spare apartment? The recovery office can pay for the repair, if you'll shelter people who have lost their homes."
      </p>
    </div>
    <div class="entry"><SignInForm/></div>
    <ol class="steps">
      <li>
        <Icon name={icons.bed_double}/>
        <p><strong>"You offer beds"</strong>" for a number of months, in return for a repair."</p>
      </li>
      <li>
        <Icon name={icons.list_ordered}/>
        <p>
          <strong>"An officer checks the estimate."</strong>
          " Offers that cost least per bed per month rank first."
        </p>
      </li>
      <li>
        <Icon name={icons.handshake}/>
        <p>
          <strong>"The office accepts, or asks for more months."</strong>
          " Those bind you only if you agree."
        </p>
      </li>
    </ol>
  </main>
}

// Three houses: one with a broken roof, one under a tarpaulin, and one mended and lit.
view Street() {
  <svg class="street" viewBox="0 0 360 112" aria-hidden="true">
    <circle class="lit" cx="340" cy="17" r="14"/>
    <path class="wall" d="M18 62h76v48H18zM134 56h84v54h-84zM258 58h80v52h-80z"/>
    <path class="roof" d="M8 64 50 30l5 13-10 8 9 13zM78 64l-3-10 9-6 20 16z"/>
    <path class="rafters" d="M50 31 56 27l27 22M60 34v29M70 42v21"/>
    <path class="tarp" d="m120 60 56-42 56 42-14 5-14-5-14 5-14-5-14 5-14-5-14 5z"/>
    <path class="roof" d="m246 60 52-38 52 38z"/>
    <path
      class="opening"
      d="M30 76h18v16H30zM64 78h18v32H64zM146 76h18v16h-18zM184 78h20v32h-20zM289 78h18v32h-18z"
    />
    <path class="lit" d="M266 74h16v16h-16zM314 74h16v16h-16z"/>
    <path class="rafters" d="M2 110h356"/>
  </svg>
}
