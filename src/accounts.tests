import server/scenarios { anonymous }
import ./helpers { refusal_in, with_server }

test "a visitor is sent to log in, and stays in until they log out" with scenarios {
  with_server(() => {
    var browser = anonymous().with_cookies()
    expect browser.get("/").contains("Sign up") and browser.path == "/login"
    expect browser.post("/join", "name=ann&password=ann+password").contains("Start a production")
    expect browser.post("/logout", "").status() == 200 and browser.path == "/login"
    expect browser.post("/productions", "title=Rope").status() == 401

    expect browser.post("/login", "name=ann&password=a+bad+guess").status() == 401
    expect browser.post("/login", "name=ann&password=ann+password").status() == 200
    expect browser.path == "/"
  })
}

test "another site can't send a form in a member's name" with scenarios {
  with_server(() => {
    var browser = anonymous().with_cookies()
    _ = browser.post("/join", "name=ann&password=ann+password")
    expect browser.post_cross_site("/productions", "title=Rope").status() == 403
  })
}

test "a refused sign-up or login says why in words" with scenarios {
  with_server(() => {
    var browser = anonymous().with_cookies()
    expect browser.post("/join", "name=a/b&password=ann+password").contains("or have a slash")
    _ = browser.post("/join", "name=ann&password=ann+password")
    expect browser.post("/join", "name=Ann&password=a+new+password").contains("already signed up")
    expect browser.post("/login", "name=ann&password=a+bad+guess").contains("password is wrong")
  })
}

test "someone who signs up with a common password is told to choose another" with scenarios {
  with_server(() => {
    refusal = anonymous().post("/join", "name=ann&password=password123", :form)
    expect refusal.status() == 400 and refusal.contains("Choose another password.")
  })
}

test "each rule about a new password is named when it's broken, and a login names none"
    with scenarios {
  with_server(() => {
    broken_rules: [(Str, Str)] = [
      ("", "at least 8"),
      ("seven77", "at least 8"),
      ("ab".repeat(2_049), "at most 4096"),
      ("ILoveYou", "too common"),
      ("annabelle-lee", "name"),
    ]

    for (password, rule) in broken_rules {
      form = "name=annabelle-lee&password={password}"
      reason = refusal_in(anonymous().post("/join", form, :form))
      expect reason.starts_with("Choose another password.") and reason.contains(rule)
      expect refusal_in(anonymous().post("/login", form, :form))
        == "That name or password is wrong."
    }
  })
}
