import test_tabs
import server/scenarios
import ./helpers/lab { anns_cells, complete_again, send_back_latest }
import ./helpers/openings { lab_after_one_run, lab_of_four, lab_with_two_pools }
import ./helpers/server { play }

test "staff download the marks and the confirmed weighings" with scenarios, test_tabs {
  play(() => {
    lab = lab_of_four()
    expect lab.ann.send(Server.marks_sheet.as_csv()) fails e and e.kind is :forbidden

    tab = lab.tom.open_tab("/class")
    tab.click("Download marks")
    text = tab.downloads()[0].text().replace("\"", "")
    lines = text.lines()
    expect lines[0].contains(
      "Email,Marks spent,Step 1 top-up (mg),Step 1 used (mg),Step 1 recovered"
    )
    expect lines[0].contains("Step 1 own yield (mg),Step 1 runs,Step 2 top-up (mg)")
    expect lines[0].ends_with("Step 3 recovered (mg),Step 3 own yield (mg),Step 3 runs")
    expect lines[1..] == [
      "ann,ann@example.com,5.75,0,1500,619,619,1,250,800,200,154,1,100,300,330,169,1",
      "bo,bo@example.com,0.00,0,1000,700,700,1,0,,,,0,0,,,,0",
      "cy,cy@example.com,0.00,0,1000,750,750,1,0,,,,0,0,,,,0",
      "di,di@example.com,0.00,0,,,,0,0,,,,0,0,,,,0",
    ]
  })
}

test "the spreadsheet adds up a step's confirmed runs, and counts them" with scenarios {
  play(() => {
    lab = lab_after_one_run(1_000, 600)
    complete_again(lab, 1, 1_000, 700)
    expect anns_cells(lab) == "0.00,0,2000,1300,1300,2,0,,,,0,0,,,,0"
    send_back_latest(lab, 1)
    expect anns_cells(lab) == "0.00,0,1000,600,600,1,0,,,,0,0,,,,0"
  })
}

test "the spreadsheet has each step's top-ups, and keeps them out of own yield" with scenarios {
  play(() => {
    expect anns_cells(lab_with_two_pools()) == "6.50,500,2500,1900,1450,2,100,2000,760,525,2,0,,,,0"
  })
}
