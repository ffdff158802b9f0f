// Scenes run the real main on a simulated network, disk and clock.
import test_tabs { css }
import server/scenarios
import ./account { signed_in }
import ./versions
import ./pledges

// Starts the server and runs a scene.
pub fn play(scene: fn()) {
  settings: [Str] = [
    "ADMIN_EMAIL=lead@example.com",
    "ADMIN_PASSWORD=a-password",
    "SMTP={scenarios.mail_relay_address("smtp")}",
    "MAIL_FROM=app@example.com",
    "SITE_URL=https://app.example",
  ]

  scenarios.run(main, settings: settings, scene)
}

test "each link in the header opens its screen, even with nothing in the plan"
    with scenarios, test_tabs {
  play(() => {
    tab = signed_in("lead").open_tab("/account")
    for screen in ["Timeline", "Editions", "Packages", "Pledges", "History", "People"] {
      tab.click(screen)
      expect tab.texts(css("h1")) == [screen]
        and tab.texts(css("header nav [aria-current]")) == [screen]
    }
  })
}

test "no screen breaks under random presses" with scenarios, test_tabs {
  set_time_limit(2m)
  play(() => {
    group = versions.set_up()
    _ = group.ann.send(pledges.pledge(group.openssl, "2028-01", "2028-06"))
    group.ann.open_tab(each("/", "/packages/{group.openssl}", "/editions/{group.basalt}/preview"))
      .run_random_steps(30)
  })
}
