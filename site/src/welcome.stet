// What a visitor sees, at any address, until they sign in.
import icons { Icon }
import ./sign_in { SignInForm }

pub view Welcome() {
  <main class="welcome">
    <div class="sunrise stack">
      <h1>"Fill My Empty Summer"</h1>
      <p>
        "You're away, but the rent is still due. A few short stays often pay more than one long one, and we find the mix that pays the most."
      </p>
      <div class="sample-plan" aria-hidden="true">
        <div class="accepted">"June" <strong>"$690"</strong></div>
        <div class="suggested">"July" <strong>"$840"</strong></div>
        <div class="suggested">"August" <strong>"$920"</strong></div>
      </div>
      <ul>
        <li>
          <Icon name={icons.door_open}/>"Going away? Post your dates, rent and cleaning days."
        </li>
        <li><Icon name={icons.luggage}/>"Need a room? Offer a price that only its tenant sees."</li>
        <li>
          <Icon name={icons.sun}/>"Accept stays one by one, and the plan rebuilds around them."
        </li>
      </ul>
    </div>
    <SignInForm/>
  </main>
}
