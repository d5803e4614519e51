import test_tabs { css }
import server/scenarios
import ../main { play }
import ../playbook
import ../helpers/playbook_calls { manager_with_playbook }

with scenarios, test_tabs

test "each link in the header leads to its screen, and is then the current one" {
  play(() => {
    tab = manager_with_playbook().open_tab("/account")
    links = [
      ("Pipeline", "/"), ("Risk", "/risk"), ("Deals", "/deals"), ("Playbook", "/playbook"),
      ("Team", "/people"),
    ]

    for (label, address) in links {
      tab.click(label)
      expect tab.address() == address
      expect tab.texts(css("nav [aria-current]")) == [label]
    }
  })
}

test "the account menu leads to the account, and signs out" {
  play(() => {
    meg = manager_with_playbook()
    tab = meg.open_tab("/")
    tab.click("Your account")
    tab.click("Name and password")
    expect tab.address() == "/account"

    tab.click("Your account")
    tab.click("Sign out")
    expect tab.is_visible("Forgot your password?")
    expect meg.send(Server.playbook.list()) fails e and e.kind is :signed_out
  })
}
