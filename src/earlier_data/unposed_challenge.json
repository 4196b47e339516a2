{"id":"29b993a8-2274-49a1-8758-e9957e22676c","place":"/pose#challenge","path":"/pose","key":"1[[[\"notice\",\"closes_at\"],\"{\\\"kind\\\":\\\"moment\\\",\\\"isOptional\\\":false,\\\"names\\\":[],\\\"parts\\\":[],\\\"rowKey\\\":null,\\\"hasPassword\\\":false}\",[0,\"\",\"\",null,false,[]],[0,\"2027-03-31T20:00:00.000Z\",\"2027-03-31T20:00:00.000Z\",null,false,[]]]]","presets":[[["notice","closes_at"],"{\"kind\":\"moment\",\"isOptional\":false,\"names\":[],\"parts\":[],\"rowKey\":null,\"hasPassword\":false}",[0,"","",null,false,[]],[0,"2027-03-31T20:00:00.000Z","2027-03-31T20:00:00.000Z",null,false,[]]]],"changes":[[["notice","title"],"{\"kind\":\"text\",\"isOptional\":false,\"names\":[],\"parts\":[],\"rowKey\":null,\"hasPassword\":false}",[0,"","",null,false,[]],[0,"Next month","Next month",null,false,[]]],[["rules","sketches"],"{\"kind\":\"list\",\"isOptional\":false,\"names\":[],\"parts\":[{\"kind\":\"record\",\"isOptional\":false,\"names\":[\"id\",\"pattern\"],\"parts\":[{\"kind\":\"number\",\"isOptional\":false,\"names\":[],\"parts\":[],\"rowKey\":null,\"hasPassword\":false},{\"kind\":\"record\",\"isOptional\":false,\"names\":[\"rows\"],\"parts\":[{\"kind\":\"list\",\"isOptional\":false,\"names\":[],\"parts\":[{\"kind\":\"list\",\"isOptional\":false,\"names\":[],\"parts\":[{\"kind\":\"flag\",\"isOptional\":false,\"names\":[],\"parts\":[],\"rowKey\":null,\"hasPassword\":false}],\"rowKey\":null,\"hasPassword\":false}],\"rowKey\":null,\"hasPassword\":false}],\"rowKey\":null,\"hasPassword\":false}],\"rowKey\":{\"typeName\":\"./site/src/pattern_editors.Sketch\",\"positions\":[0]},\"hasPassword\":false}],\"rowKey\":null,\"hasPassword\":false}",[0,"","",null,false,[]],[0,"","",null,false,[[0,"","",null,false,[[0,"902226797732079","902226797732079",null,false,[]],[0,"","",null,false,[[0,"","",null,false,[[0,"","",null,false,[]],[0,"","",null,false,[[0,"true","true",null,false,[]]]],[0,"","",null,false,[[0,"false","false",null,false,[]],[0,"false","false",null,false,[]]]],[0,"","",null,false,[[0,"false","false",null,false,[]],[0,"false","false",null,false,[]],[0,"false","false",null,false,[]]]],[0,"","",null,false,[[0,"false","false",null,false,[]],[0,"false","false",null,false,[]],[0,"false","false",null,false,[]],[0,"false","false",null,false,[]]]],[0,"","",null,false,[[0,"false","false",null,false,[]],[0,"true","true",null,false,[]],[0,"false","false",null,false,[]],[0,"false","false",null,false,[]],[0,"false","false",null,false,[]]]]]]]]]]]]]],"fields":{"notice.title":[{"label":"Title","text":"Next month"}]},"changedAt":1803891600131}
