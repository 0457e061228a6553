import ./rules/highway { Highway }
import ./scene/strip { Strip }

const road = Highway(54)

view Page() {
  <main style.height="100vh"><Strip road={road} camera={1460.0}/></main>
}
