time,depth_m,clock
2027-01-06 08:02:20,0.0,
2027-01-06 08:02:50,5.6,
2027-01-06 08:03:20,11.3,
2027-01-06 08:03:50,17.1,
2027-01-06 08:04:20,22.3,
2027-01-06 08:04:50,22.3,
2027-01-06 08:05:20,22.3,
2027-01-06 08:05:50,22.5,
2027-01-06 08:06:20,22.6,
2027-01-06 08:06:50,23.0,
2027-01-06 08:07:20,23.0,
2027-01-06 08:07:50,23.3,
2027-01-06 08:08:20,23.3,
2027-01-06 08:08:50,23.3,
2027-01-06 08:09:20,23.1,
2027-01-06 08:09:50,23.0,
2027-01-06 08:10:20,22.8,
2027-01-06 08:10:50,22.6,
2027-01-06 08:11:20,22.4,
2027-01-06 08:11:50,22.3,
2027-01-06 08:12:20,22.3,
2027-01-06 08:12:50,22.3,
2027-01-06 08:13:20,22.6,
2027-01-06 08:13:50,22.8,
2027-01-06 08:14:20,23.0,
2027-01-06 08:14:50,23.2,
2027-01-06 08:15:20,23.3,
2027-01-06 08:15:50,23.3,
2027-01-06 08:16:20,22.8,
2027-01-06 08:16:50,21.2,
2027-01-06 08:17:20,19.6,
2027-01-06 08:17:50,18.1,
2027-01-06 08:18:20,16.4,
2027-01-06 08:18:50,14.8,
2027-01-06 08:19:20,13.4,
2027-01-06 08:19:50,13.0,
2027-01-06 08:20:20,13.2,
2027-01-06 08:20:50,13.3,
2027-01-06 08:21:20,13.5,
2027-01-06 08:21:50,13.8,
2027-01-06 08:22:20,13.9,
2027-01-06 08:22:50,14.0,
2027-01-06 08:23:20,14.1,
2027-01-06 08:23:50,13.9,
2027-01-06 08:24:20,13.8,
2027-01-06 08:24:50,13.6,
2027-01-06 08:25:20,13.3,
2027-01-06 08:25:50,13.2,
2027-01-06 08:26:20,13.0,
2027-01-06 08:26:50,12.6,
2027-01-06 08:27:20,12.5,
2027-01-06 08:27:50,12.2,
2027-01-06 08:28:20,12.1,
2027-01-06 08:28:50,12.1,
2027-01-06 08:29:20,11.9,
2027-01-06 08:29:50,12.0,
2027-01-06 08:30:20,12.0,
2027-01-06 08:30:50,11.9,
2027-01-06 08:31:20,11.8,
2027-01-06 08:31:50,11.8,
2027-01-06 08:32:20,11.5,
2027-01-06 08:32:50,11.2,
2027-01-06 08:33:20,11.1,
2027-01-06 08:33:50,11.1,
2027-01-06 08:34:20,11.0,
2027-01-06 08:34:50,11.0,
2027-01-06 08:35:20,11.3,
2027-01-06 08:35:50,11.4,
2027-01-06 08:36:20,11.6,
2027-01-06 08:36:50,11.8,
2027-01-06 08:37:20,12.0,
2027-01-06 08:37:50,12.0,
2027-01-06 08:38:20,12.0,
2027-01-06 08:38:50,11.8,
2027-01-06 08:39:20,11.7,
2027-01-06 08:39:50,11.4,
2027-01-06 08:40:20,11.2,
2027-01-06 08:40:50,11.1,
2027-01-06 08:41:20,10.9,
2027-01-06 08:41:50,11.0,
2027-01-06 08:42:20,11.2,
2027-01-06 08:42:50,11.0,
2027-01-06 08:43:20,10.8,
2027-01-06 08:43:50,10.7,
2027-01-06 08:44:20,10.4,
2027-01-06 08:44:50,10.2,
2027-01-06 08:45:20,9.7,
2027-01-06 08:45:50,9.2,
2027-01-06 08:46:20,8.7,
2027-01-06 08:46:50,8.0,
2027-01-06 08:47:20,7.3,
2027-01-06 08:47:50,6.8,
2027-01-06 08:48:20,6.3,
2027-01-06 08:48:50,5.9,
2027-01-06 08:49:20,5.6,
2027-01-06 08:49:50,5.3,
2027-01-06 08:50:20,5.1,
2027-01-06 08:50:50,4.8,
2027-01-06 08:51:20,5.0,
2027-01-06 08:51:50,5.1,
2027-01-06 08:52:20,5.1,
2027-01-06 08:52:50,5.1,
2027-01-06 08:53:20,5.0,
2027-01-06 08:53:50,4.5,
2027-01-06 08:54:20,2.6,
2027-01-06 08:54:50,0.8,
2027-01-06 08:55:20,0.0,
2027-01-06 08:55:50,0.0,
2027-01-06 08:56:20,0.0,
2027-01-06 11:34:50,0.0,
2027-01-06 11:35:20,3.7,
2027-01-06 11:35:50,9.7,
2027-01-06 11:36:20,15.7,
2027-01-06 11:36:50,22.0,
2027-01-06 11:37:20,27.4,
2027-01-06 11:37:50,27.6,
2027-01-06 11:38:20,27.8,
2027-01-06 11:38:50,27.9,
2027-01-06 11:39:20,19.7,
2027-01-06 11:39:50,22.4,
2027-01-06 11:40:20,27.6,
2027-01-06 11:40:50,27.3,
2027-01-06 11:41:20,27.2,
2027-01-06 11:41:50,26.9,
2027-01-06 11:42:20,26.9,
2027-01-06 11:42:50,26.9,
2027-01-06 11:43:20,26.8,
2027-01-06 11:43:50,27.1,
2027-01-06 11:44:20,27.3,
2027-01-06 11:44:50,27.6,
2027-01-06 11:45:20,27.7,
2027-01-06 11:45:50,27.7,
2027-01-06 11:46:20,27.8,
2027-01-06 11:46:50,27.8,
2027-01-06 11:47:20,27.7,
2027-01-06 11:47:50,27.5,
2027-01-06 11:48:20,27.3,
2027-01-06 11:48:50,27.1,
2027-01-06 11:49:20,27.0,
2027-01-06 11:49:50,26.9,
2027-01-06 11:50:20,26.9,
2027-01-06 11:50:50,26.9,
2027-01-06 11:51:20,27.2,
2027-01-06 11:51:50,27.2,
2027-01-06 11:52:20,27.1,
2027-01-06 11:52:50,26.8,
2027-01-06 11:53:20,26.5,
2027-01-06 11:53:50,26.2,
2027-01-06 11:54:20,25.7,
2027-01-06 11:54:50,25.2,
2027-01-06 11:55:20,24.8,
2027-01-06 11:55:50,24.7,
2027-01-06 11:56:20,24.5,
2027-01-06 11:56:50,24.4,
2027-01-06 11:57:20,24.3,
2027-01-06 11:57:50,24.4,
2027-01-06 11:58:20,24.5,
2027-01-06 11:58:50,24.8,
2027-01-06 11:59:20,24.9,
2027-01-06 11:59:50,25.2,
2027-01-06 12:00:20,25.2,
2027-01-06 12:00:50,25.3,
2027-01-06 12:01:20,25.4,
2027-01-06 12:01:50,25.2,
2027-01-06 12:02:20,25.0,
2027-01-06 12:02:50,24.9,
2027-01-06 12:03:20,24.6,
2027-01-06 12:03:50,24.5,
2027-01-06 12:04:20,23.8,
2027-01-06 12:04:50,23.0,
2027-01-06 12:05:20,22.2,
2027-01-06 12:05:50,21.5,
2027-01-06 12:06:20,21.0,
2027-01-06 12:06:50,20.3,
2027-01-06 12:07:20,19.7,
2027-01-06 12:07:50,19.8,
2027-01-06 12:08:20,19.9,
2027-01-06 12:08:50,19.8,
2027-01-06 12:09:20,19.6,
2027-01-06 12:09:50,19.5,
2027-01-06 12:10:20,19.2,
2027-01-06 12:10:50,19.1,
2027-01-06 12:11:20,18.9,
2027-01-06 12:11:50,18.8,
2027-01-06 12:12:20,18.9,
2027-01-06 12:12:50,18.9,
2027-01-06 12:13:20,19.1,
2027-01-06 12:13:50,19.3,
2027-01-06 12:14:20,19.5,
2027-01-06 12:14:50,19.7,
2027-01-06 12:15:20,19.8,
2027-01-06 12:15:50,19.7,
2027-01-06 12:16:20,19.7,
2027-01-06 12:16:50,19.5,
2027-01-06 12:17:20,18.8,
2027-01-06 12:17:50,18.0,
2027-01-06 12:18:20,17.1,
2027-01-06 12:18:50,16.4,
2027-01-06 12:19:20,15.8,
2027-01-06 12:19:50,15.2,
2027-01-06 12:20:20,14.6,
2027-01-06 12:20:50,13.8,
2027-01-06 12:21:20,13.1,
2027-01-06 12:21:50,12.3,
2027-01-06 12:22:20,11.4,
2027-01-06 12:22:50,10.5,
2027-01-06 12:23:20,9.5,
2027-01-06 12:23:50,8.3,
2027-01-06 12:24:20,7.1,
2027-01-06 12:24:50,5.8,
2027-01-06 12:25:20,5.1,
2027-01-06 12:25:50,5.0,
2027-01-06 12:26:20,4.9,
2027-01-06 12:26:50,4.9,
2027-01-06 12:27:20,5.0,
2027-01-06 12:27:50,5.1,
2027-01-06 12:28:20,4.5,
2027-01-06 12:28:50,2.6,
2027-01-06 12:29:20,0.6,
2027-01-06 12:29:50,0.0,
2027-01-06 12:30:20,0.0,
