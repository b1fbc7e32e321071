// What a visitor sees: the idea in a picture, and the form to sign in or join.
import icons { Icon }
import ./sign_in { SignInForm }

pub view Welcome() {
  <main class="welcome">
    <div class="stack">
      <p class="name"><Icon name={icons.footprints}/>"Diaries From a Step Ahead"</p>
      <h1>"Someone has stood exactly where you are."</h1>
      <p class="lede">
        "Every move to Canada passes the same milestones, each at its own speed. Add your dates, and read what your colleagues wrote at the same point in theirs."
      </p>
      <Illustration/>
    </div>
    <SignInForm/>
  </main>
}

view Illustration() {
  <svg
    viewBox="0 0 520 190"
    role="img"
    aria-label="An entry written halfway through a short wait appears halfway through your longer one."
  >
    <g class="stage-waiting">
      <polygon points="10,40 130,40 270,150 10,150"/>
      <path d="M10 40H130M10 150H270"/>
    </g>
    <g class="stage-packing">
      <polygon points="130,40 330,40 370,150 270,150"/>
      <path d="M130 40H330M270 150H370"/>
    </g>
    <g class="stage-landing">
      <polygon points="330,40 510,40 510,150 370,150"/>
      <path d="M330 40H510M370 150H510"/>
    </g>
    <line x1="70" y1="40" x2="140" y2="150"/>
    <circle cx="70" cy="40" r="7"/>
    <circle cx="140" cy="150" r="7"/>
    <text x="70" y="20" class="here">"They wrote"</text>
    <text x="140" y="180" class="here">"You read it"</text>
    <text x="150" y="20">"Permit"</text>
    <text x="270" y="180">"Permit"</text>
    <text x="330" y="20">"Arrival"</text>
    <text x="370" y="180">"Arrival"</text>
  </svg>
}
