{"title":"Untitled","source":"INT. HALL - DAY\n\nANN (O.S.)\nTell them we're\n# 1 in the state.\n\nCUT TO:\nEXT. YARD - DAY\n\nBOB\n= means equals.\n\nBOB (V.O.)\nWait.","script":[{"number":"1","heading":"INT. HALL - DAY","lines":[{"speaker":"ANN","words":"Tell them we're","aside":"(O.S.)","lead_in":[]},{"speaker":"BOB","words":"Wait.","aside":"(V.O.)","lead_in":["CUT TO: EXT. YARD - DAY","BOB"]}],"ending":[],"clips":[{"slate":{"setup":"1A","number":1,"card":0,"shot":"","note":""},"marks":[{"is_on_camera":true},{"is_on_camera":true}]}]}],"cards":[[0,{"label":"A001","is_lost":false}]]}
