import ./cellars/named
import ./rules/board { Board }
import ./scene/stage { Stage }

view Page() {
  <main class="dark"><Stage played={Board(named.all[0])}/></main>
}
