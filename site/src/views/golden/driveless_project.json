{"title":"Untitled","source":"INT. HALL\n\nANN\nOne.\n\nBOB\nTwo.","script":[{"number":"1","heading":"INT. HALL","lines":[{"speaker":"ANN","words":"One.","aside":"","lead_in":[]},{"speaker":"BOB","words":"Two.","aside":"","lead_in":[]}],"ending":[],"clips":[{"slate":{"setup":"1A","number":1,"card":0,"shot":"","note":""},"marks":[{"is_on_camera":true},{"is_on_camera":false}]},{"slate":{"setup":"1B","number":1,"card":1,"shot":"","note":""},"marks":[{"is_on_camera":true,"flaw":"focus"},null]},{"slate":{"setup":"1C","number":1,"card":1,"shot":"","note":""},"marks":[{"is_on_camera":true},{"is_on_camera":true}]}]}],"cards":[[0,{"label":"A001","is_lost":false}],[1,{"label":"B001","is_lost":true}]]}
