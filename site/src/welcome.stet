// What a visitor sees.
import icons { Icon }
import ./sign_in { SignInForm }

pub view Welcome() {
  <main class="welcome">
    <div class="stack">
      <h1><Icon name={icons.message_square_quote}/>"Says Who"</h1>
      <p class="pitch">"A deal is only as far along as its buyers say it is."</p>
      <span class="ladder" aria-hidden="true">
        <span class="rung firm"></span>
        <span class="rung shaky"></span>
        <span class="rung lost"></span>
        <span class="rung"></span>
      </span>
      <p class="muted">
        "Record who confirmed each fact, and the stage follows. When they leave, it slips back. Nobody drags a card."
      </p>
    </div>
    <SignInForm/>
  </main>
}
