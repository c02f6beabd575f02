// What a visitor sees in place of any screen that needs an account.
import ../../share/goods { Color, PodSize }
import ./pod { Pod }
import ./sign_in { SignInForm }
import ./wording

pub view Welcome() {
  <main class="welcome">
    <div class="stack">
      <div class="specimens">
        for i, color in Color.all key i { <Pod size={PodSize.all[i]} color={color}/> }
      </div>
      <p class="eyebrow">{wording.association}</p>
      <h1>"Bid on every lot you like. Win only what you need."</h1>
      <p class="muted">
        "Write your prices on one sealed form, with a ceiling on weight and a ceiling on spending. You'll never win beyond either."
      </p>
      <p><a href="/rules">"Read the rules of sale"</a></p>
    </div>
    <SignInForm/>
  </main>
}
