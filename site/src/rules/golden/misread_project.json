{"title":"Untitled","source":"14   INT. CAR - DAY   14   *\n\nANN\nDrive.\n\nANN   *\nFaster than that,   *\nplease.   *\n\nMcKAY\nNo.\n\nA15  EXT. ROAD - DAY  A15\n\nANN\nStop.","script":[{"number":"14","heading":"INT. CAR - DAY   14   *","lines":[{"speaker":"ANN","words":"Drive.","aside":"","lead_in":[]},{"speaker":"ANN   *","words":"Faster than that,   * please.   *","aside":"","lead_in":[]},{"speaker":"ANN","words":"Stop.","aside":"","lead_in":["McKAY No.","A15  EXT. ROAD - DAY  A15"]}],"ending":[],"clips":[{"slate":{"setup":"14A","number":1,"card":0,"shot":"","note":""},"marks":[{"is_on_camera":true},{"is_on_camera":true},{"is_on_camera":true}]}]}],"cards":[[0,{"label":"A001","is_lost":false}]]}
