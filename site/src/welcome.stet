// What a visitor sees.
import icons { Icon }
import ./sign_in { SignInForm }

pub view Welcome() {
  <main class="welcome">
    <div class="pitch">
      <p class="wordmark"><Icon name={icons.circuit_board}/>"Prototype Post"</p>
      <p class="headline">"A few boards. Benches all over the world."</p>
      <ul>
        <li>
          <Icon name={icons.calendar_check}/>"Ask for working days. Time in the mail never counts."
        </li>
        <li><Icon name={icons.route}/>"Your loan goes where it adds the least travel."</li>
        <li><Icon name={icons.send}/>"When you're done, mail it straight to whoever is next."</li>
      </ul>
    </div>
    <div class="door"><SignInForm/></div>
  </main>
}
