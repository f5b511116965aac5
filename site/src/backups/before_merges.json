{"book":{"people":[[1,{"id":1,"name":"Ana Okafor","role":"Cinematographer","rate":140000,"contact":"555-0101"}],[2,{"id":2,"name":"Jonas Weir","role":"Cinematographer","rate":125000,"contact":"555-0114"}],[3,{"id":3,"name":"Priya Raman","role":"First AD","rate":90000,"contact":"555-0122"}],[4,{"id":4,"name":"Marco Bellini","role":"Gaffer","rate":65000,"contact":"555-0137"}],[5,{"id":5,"name":"Tess Lindqvist","role":"Gaffer","rate":62000,"contact":"555-0145"}],[6,{"id":6,"name":"Kofi Mensah","role":"Sound mixer","rate":70000,"contact":"555-0158"}],[7,{"id":7,"name":"Rosa Delgado","role":"Hair and makeup","rate":55000,"contact":"555-0163"}],[8,{"id":8,"name":"Noor Haddad","role":"Drone pilot","rate":110000,"contact":"555-0179"}]],"jobs":[[1,{"id":1,"title":"Harbor Lights","company":"Tern Line Ferries","is_outside":false,"days":[20880,20881,20882],"roles":[{"name":"Cinematographer","days_off":[]},{"name":"First AD","days_off":[]},{"name":"Gaffer","days_off":[]},{"name":"Sound mixer","days_off":[]},{"name":"Hair and makeup","days_off":[]},{"name":"Drone pilot","days_off":[20880,20881]}]}],[2,{"id":2,"title":"Night Market","company":"Juno Records","is_outside":false,"days":[20885,20886],"roles":[{"name":"Cinematographer","days_off":[]},{"name":"First AD","days_off":[]},{"name":"Gaffer","days_off":[]},{"name":"Hair and makeup","days_off":[]}]}],[3,{"id":3,"title":"Field Notes","company":"Alder Outdoor","is_outside":false,"days":[20888,20889,20890],"roles":[{"name":"Cinematographer","days_off":[]},{"name":"First AD","days_off":[]},{"name":"Gaffer","days_off":[]},{"name":"Sound mixer","days_off":[]}]}],[4,{"id":4,"title":"Car commercial","company":"Redwing","is_outside":true,"days":[20879,20880,20881],"roles":[]}],[5,{"id":5,"title":"Drama pickups","company":"Blue Door","is_outside":true,"days":[20883,20884,20885,20886],"roles":[]}],[6,{"id":6,"title":"","company":"Parallax","is_outside":true,"days":[20887,20888,20889],"roles":[]}]],"diary":{"lines":[[{"person":1,"day":20880},{"holds":[{"job":1,"role":"Cinematographer","booked_rate":140000},{"job":4,"role":"Cinematographer"}]}],[{"person":1,"day":20881},{"holds":[{"job":1,"role":"Cinematographer","booked_rate":140000},{"job":4,"role":"Cinematographer"}]}],[{"person":1,"day":20882},{"holds":[{"job":1,"role":"Cinematographer","booked_rate":140000}]}],[{"person":1,"day":20879},{"holds":[{"job":4,"role":"Cinematographer"}]}],[{"person":1,"day":20887},{"holds":[{"job":6,"role":"Cinematographer"}]}],[{"person":1,"day":20888},{"holds":[{"job":6,"role":"Cinematographer"},{"job":3,"role":"Cinematographer"}]}],[{"person":1,"day":20889},{"holds":[{"job":6,"role":"Cinematographer"},{"job":3,"role":"Cinematographer"}]}],[{"person":1,"day":20890},{"holds":[{"job":3,"role":"Cinematographer"}]}],[{"person":2,"day":20885},{"holds":[{"job":2,"role":"Cinematographer","booked_rate":125000},{"job":5,"role":"Cinematographer"}]}],[{"person":2,"day":20886},{"holds":[{"job":2,"role":"Cinematographer","booked_rate":125000},{"job":5,"role":"Cinematographer"}]}],[{"person":2,"day":20883},{"holds":[{"job":5,"role":"Cinematographer"}]}],[{"person":2,"day":20884},{"holds":[{"job":5,"role":"Cinematographer"}]}],[{"person":2,"day":20888},{"holds":[{"job":3,"role":"Cinematographer"}]}],[{"person":2,"day":20889},{"holds":[{"job":3,"role":"Cinematographer"}]}],[{"person":2,"day":20890},{"holds":[{"job":3,"role":"Cinematographer"}]}],[{"person":8,"day":20882},{"holds":[{"job":1,"role":"Drone pilot"}]}],[{"person":7,"day":20886},{"holds":[{"job":5,"role":"Hair and makeup","booked_rate":55000},{"job":2,"role":"Hair and makeup"}]}],[{"person":7,"day":20885},{"holds":[{"job":5,"role":"Hair and makeup","booked_rate":55000},{"job":2,"role":"Hair and makeup"}]}],[{"person":3,"day":20885},{"holds":[{"job":2,"role":"First AD"}]}],[{"person":3,"day":20886},{"holds":[{"job":2,"role":"First AD"}]}],[{"person":3,"day":20888},{"holds":[{"job":3,"role":"First AD"}]}],[{"person":3,"day":20889},{"holds":[{"job":3,"role":"First AD"}]}],[{"person":3,"day":20890},{"holds":[{"job":3,"role":"First AD"}]}],[{"person":4,"day":20879},{"holds":[{"job":4,"role":"Gaffer"}]}],[{"person":4,"day":20880},{"holds":[{"job":4,"role":"Gaffer"},{"job":1,"role":"Gaffer"}],"deadline":"2027-03-01T18:00:00.000252Z"}],[{"person":4,"day":20881},{"holds":[{"job":4,"role":"Gaffer"},{"job":1,"role":"Gaffer"}],"deadline":"2027-03-01T18:00:00.000252Z"}],[{"person":4,"day":20882},{"holds":[{"job":1,"role":"Gaffer"}]}],[{"person":4,"day":20883},{"holds":[{"job":5,"role":"Gaffer"}]}],[{"person":4,"day":20884},{"holds":[{"job":5,"role":"Gaffer"}]}],[{"person":4,"day":20885},{"holds":[{"job":5,"role":"Gaffer"}]}],[{"person":4,"day":20886},{"holds":[{"job":5,"role":"Gaffer"}]}],[{"person":4,"day":20888},{"holds":[{"job":3,"role":"Gaffer"}]}],[{"person":4,"day":20889},{"holds":[{"job":3,"role":"Gaffer"}]}],[{"person":4,"day":20890},{"holds":[{"job":3,"role":"Gaffer"}]}],[{"person":5,"day":20885},{"holds":[{"job":2,"role":"Gaffer"}]}],[{"person":5,"day":20886},{"holds":[{"job":2,"role":"Gaffer"}]}],[{"person":5,"day":20887},{"holds":[{"job":6,"role":"Gaffer"}]}],[{"person":5,"day":20888},{"holds":[{"job":6,"role":"Gaffer"}]}],[{"person":5,"day":20889},{"holds":[{"job":6,"role":"Gaffer"}]}],[{"person":6,"day":20880},{"holds":[{"job":1,"role":"Sound mixer"},{"job":4,"role":"Sound mixer"}],"deadline":"2027-03-01T12:20:00.000252Z"}],[{"person":6,"day":20881},{"holds":[{"job":1,"role":"Sound mixer"},{"job":4,"role":"Sound mixer"}],"deadline":"2027-03-01T12:20:00.000252Z"}],[{"person":6,"day":20882},{"holds":[{"job":1,"role":"Sound mixer"}]}],[{"person":6,"day":20879},{"holds":[{"job":4,"role":"Sound mixer"}]}],[{"person":6,"day":20887},{"holds":[{"job":6,"role":"Sound mixer"}]}],[{"person":6,"day":20888},{"holds":[{"job":6,"role":"Sound mixer"},{"job":3,"role":"Sound mixer"}]}],[{"person":6,"day":20889},{"holds":[{"job":6,"role":"Sound mixer"},{"job":3,"role":"Sound mixer"}]}],[{"person":6,"day":20890},{"holds":[{"job":3,"role":"Sound mixer"}]}],[{"person":7,"day":20880},{"holds":[{"job":1,"role":"Hair and makeup"}]}],[{"person":7,"day":20881},{"holds":[{"job":1,"role":"Hair and makeup"}]}],[{"person":7,"day":20882},{"holds":[{"job":1,"role":"Hair and makeup"}]}],[{"person":7,"day":20883},{"holds":[{"job":5,"role":"Hair and makeup","booked_rate":55000}]}],[{"person":7,"day":20884},{"holds":[{"job":5,"role":"Hair and makeup","booked_rate":55000}]}],[{"person":3,"day":20880},{"holds":[{"job":1,"role":"First AD","booked_rate":90000}]}],[{"person":3,"day":20881},{"holds":[{"job":1,"role":"First AD","booked_rate":90000}]}],[{"person":3,"day":20882},{"holds":[{"job":1,"role":"First AD","booked_rate":90000}]}]]},"fees":[{"job":1,"spot":{"person":3,"day":20880},"canceled_on":20878,"amount":45000,"is_credited":true},{"job":1,"spot":{"person":3,"day":20881},"canceled_on":20878,"amount":45000,"is_credited":true},{"job":1,"spot":{"person":3,"day":20882},"canceled_on":20878,"amount":45000,"is_credited":true}],"terms":{"full_within":1,"part_within":7,"part_percent":50,"currency":"usd"},"last_told":[[{"job":1,"spot":{"person":3,"day":20880}},{"tie":"neither","fee":45000}],[{"job":1,"spot":{"person":3,"day":20881}},{"tie":"neither","fee":45000}],[{"job":1,"spot":{"person":3,"day":20882}},{"tie":"neither","fee":45000}]],"next_person":9,"next_job":7},"log":[{"at":"2027-03-01T09:00:04.000252Z","summary":"Harbor Lights booked Priya Raman","details":["Harbor Lights books Priya Raman, Mar 3–5.","Priya Raman's fee of $450.00 for Mar 3 is credited.","Priya Raman's fee of $450.00 for Mar 4 is credited.","Priya Raman's fee of $450.00 for Mar 5 is credited."]},{"at":"2027-03-01T09:00:03.000252Z","summary":"Harbor Lights put a hold on Priya Raman","details":["Harbor Lights gets 1st hold on Priya Raman, Mar 3–5."]},{"at":"2027-03-01T09:00:02.000252Z","summary":"Priya Raman was told","details":["Hi Priya Raman,\n\nHere's the latest on Harbor Lights. We've canceled your booking for Mar 3–5. We owe you a cancellation fee of $1,350.00 for Mar 3–5."]},{"at":"2027-03-01T09:00:01.000252Z","summary":"Harbor Lights released Priya Raman","details":["Harbor Lights gives up its booking on Priya Raman, Mar 3–5.","Priya Raman is owed $450.00 for Mar 3.","Priya Raman is owed $450.00 for Mar 4.","Priya Raman is owed $450.00 for Mar 5."]}],"is_sample":true}
