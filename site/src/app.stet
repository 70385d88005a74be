import widgets/toasts { ToastList }
import widgets/tooltips { Tooltips }
import ./board { Board }
import ./dish { Dish }
import ./game
import ./panel { Panel }
import ./shelf { Shelf }

view Page() {
  <main class="dark">
    <header>
      <h1>"The Spike With " <em>"Five"</em> " Neighbors"</h1>
      <h2><small>"Dish {game.dish.number()} of {Dish.all.size} "</small>{game.dish.title}</h2>
    </header>
    <Board/>
    <Panel/>
    <Shelf/>
    <Tooltips/>
    <ToastList/>
  </main>
}
