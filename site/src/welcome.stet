// What a visitor sees at any address that needs an account.
import ./explainer { Explainer }
import ./layout { Brand }
import ./sign_in { SignInForm }

pub view Welcome() {
  <main class="flow welcome">
    <Brand/>
    <div class="hero">
      <hgroup>
        <h1>"Settle the split, and stay friends."</h1>
        <p>
          "Cowriters rate one another in private, and get a split sheet that totals 100%. Nobody gains by marking the others down, so you can say what you really think."
        </p>
      </hgroup>
      <SignInForm/>
    </div>
    <Explainer/>
  </main>
}
