// Where in the browser's storage the register is kept, and how an older one is moved there.
import page { StorageArea }

internal const register_key = "hindsight"

internal var chosen = choose_area()

// A killed browser can lose the last minute of `:local`, where the page's earlier versions saved,
// but not of `:unsent`. So an older register is moved there, and stays put only if that fails.
fn choose_area() -> StorageArea {
  if Storage.get(:unsent, register_key) is not none { return :unsent }
  older = Storage.get(:local, register_key) else return :unsent

  // There may not be room for two copies.
  if not Storage.set(:local, register_key, none) { return :local }
  if Storage.set(:unsent, register_key, older) { return :unsent }
  _ = Storage.set(:local, register_key, older)
  :local
}
