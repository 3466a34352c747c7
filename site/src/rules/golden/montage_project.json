{"title":"Untitled","source":"12 INT. HALL - DAY 12\n\nMARA\n(low) I *never* loved you. (beat)\nGo.\n\nMARTIN:\nWhy?\n\nANN\nOne.\n\n13 MONTAGE 13\n\nANN\nTwo.\n\nANN\nThree.\n\nANN\nFour.","script":[{"number":"12","heading":"INT. HALL - DAY","lines":[{"speaker":"MARA","words":"Go.","aside":"(low) I *never* loved you. (beat)","lead_in":[]},{"speaker":"ANN","words":"One.","aside":"","lead_in":["MARTIN: Why?"]},{"speaker":"ANN","words":"Two.","aside":"","lead_in":["13 MONTAGE 13"]},{"speaker":"ANN","words":"Three.","aside":"","lead_in":[]},{"speaker":"ANN","words":"Four.","aside":"","lead_in":[]}],"ending":[],"clips":[{"slate":{"setup":"12A","number":1,"card":0,"shot":"","note":""},"marks":[{"is_on_camera":true},{"is_on_camera":true},{"is_on_camera":true},{"is_on_camera":true},{"is_on_camera":true}],"backups":[]}]}],"cards":[[0,{"label":"A001","is_lost":false,"is_wiped":false,"kind":"card"}]]}
