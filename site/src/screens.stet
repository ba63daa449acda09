// Which screen is showing. It's in the query string, so that Back works and any host can serve it.
import router

pub table Screen | label: Str {
  queue          | "Queue"
  overdue        | "Overdue"
  thanks         | "Thanks"
  pledges        | "Pledges"
  receipts       | "Receipts"
  ties           | "Ties"
}

pub live current = Screen.from_name(router.query("screen") else "") else :queue

pub fn go_to(screen: Screen) { router.push("?screen={screen.name}") }
