// Helpers for the tests that run the real server on a simulated network, disk and clock.
import server/scenarios { Reply, TestClient, anonymous, as_user }

pub const server_settings: List<Text> = ["BOOKKEEPER_NAME=bea", "BOOKKEEPER_PASSWORD=bea password"]

pub fn log_in(name: Str) -> TestClient {
  as_user(name)
    .with_login(anonymous().post("/login", "name={name}&password={name}+password", :form))
}

pub fn bookkeeper() -> TestClient { log_in("bea") }

pub fn post_receipt(client: TestClient, date: Str, merchant: Str, cents: Int) -> Reply {
  query = "date={date}&merchant={merchant.percent_encode()}&total_cents={cents}"
  client.post("/receipts?{query}", "a photo from {merchant}", :text)
}
