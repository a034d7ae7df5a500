// flood.sh runs this, with the built server, a port and a count.
import { head, startServer } from "./server.mjs"

const [program, port, count] = process.argv.slice(2)
const longest = (characters) => "📕".repeat(characters)

const server = startServer(program, port, 900_000)
const { origin } = server
let cookie = ""

async function call(name, input = {}) {
  const headers = { "content-type": "application/json", origin, cookie }
  const body = JSON.stringify(input)
  const reply = await fetch(`${origin}/_calls/${name}`, { method: "POST", headers, body })
  if (!reply.ok) throw new Error(`${name} got ${reply.status}: ${await reply.text()}`)
  cookie ||= reply.headers.getSetCookie().map((line) => line.split(";")[0]).join("; ")
  return reply.json()
}

async function flood(name, input) {
  let sent = 0
  const sender = async () => { while (sent++ < Number(count)) await call(name, input) }
  await Promise.all(Array.from({ length: 32 }, sender))
}

try {
  await server.ready()
  await call("account/sign_in", head)
  const press = await call("press_setup/add", { details: { name: "Oak", capacity: 12 } })
  const details = { title: longest(80), cloth: "moss", amount: 1, unit: "days" }
  const putIn = () => call("book_work/put_in_new", { press_id: press, details, is_wet: false })
  const book = await putIn()
  for (let books = 1; books < 12; books++) await putIn()

  await flood("notes/add_to_press", { id: press, note: longest(500) })
  await call("notes/add_to_book", { id: book, note: "This is the one to correct." })
  const [{ number }] = await call("history/latest")
  await flood("notes/correct", { number, note: longest(500) })

  // Going back to a name reads every entry that was made under it.
  const { id, name } = await call("account/me")
  await call("people/rename", { id, name: { was: name, now: longest(100) } })
  await call("people/rename", { id, name: { was: longest(100), now: name } })
  await call("people/rename", { id, name: { was: name, now: longest(100) } })

  await call("history/latest")
  await call("history/of_workshop")
  await call("history/of_press", { id: press })
  await call("history/of_book", { id: book })
  await call("story/of_book", { id: book })
  const look = async () => (await call("presses/one", { id: press })).contents
  await call("press_work/close", { seen: await look(), note: "" })
  for (let swaps = 0; swaps < Number(count) / 20; swaps++) {
    await call("press_work/swap_blotters", { seen: await look(), note: longest(500) })
  }

  await call("press_work/open", { seen: await look(), reason: "fetch", note: "" })

  // The first of these has the whole flood in its story, and each of them warps.
  const plan = { stage: "flattening", amount: 999, unit: "days" }
  for (let pressings = 0; pressings < Number(count) / 20; pressings++) {
    const { placement } = await call("books/one", { id: book })
    await call("book_work/take_out", { seen: placement, finding: "warped", note: "" })
    await call("book_work/start_pressing", { press_id: press, id: book, plan, is_wet: false })
  }

  await call("books/pressings", { id: book })
  const story = await call("story/of_book", { id: book, pressing: 1 })
  if (story.blotter_changes !== Number(count) / 20) throw new Error(`${story.blotter_changes} swaps count`)
  const { pressings } = await call("warping/summary")
  if (pressings.length !== Number(count) / 20) throw new Error(`Warping has ${pressings.length} rows`)
} finally {
  await server.stop()
}
