import test_tabs
import server/scenarios
import ./class { lab_of_four }
import ./main { play }

test "staff download the marks and the confirmed weighings" with scenarios, test_tabs {
  play(() => {
    lab = lab_of_four()
    expect lab.ann.send(Server.marks_sheet.as_csv()) fails e and e.kind is :forbidden

    tab = lab.tom.open_tab("/class")
    tab.click("Download marks")
    text = tab.downloads()[0].text().replace("\"", "")
    lines = text.lines()
    expect lines[0].contains(
      "Email,Marks spent,Step 1 top-up (mg),Step 1 used (mg),Step 1 recovered"
    )
    expect lines[0].ends_with("Step 3 recovered (mg),Step 3 own yield (mg)")
    expect lines[1..] == [
      "ann,ann@example.com,5.75,0,1500,619,619,250,800,200,154,100,300,330,169",
      "bo,bo@example.com,0.00,0,1000,700,700,0,,,,0,,,",
      "cy,cy@example.com,0.00,0,1000,750,750,0,,,,0,,,",
      "di,di@example.com,0.00,0,,,,0,,,,0,,,",
    ]
  })
}
